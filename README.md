# heatleak

Solves for the steady temperatures in a wall's cross-section, and shows where heat escapes and where
condensation is a risk.
