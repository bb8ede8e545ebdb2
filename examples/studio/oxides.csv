oxide,molecular weight,flux
Li2O,29.88,yes
Na2O,61.98,yes
K2O,94.2,yes
MgO,40.3,yes
CaO,56.08,yes
SrO,103.62,yes
ZnO,81.38,yes
B2O3,69.62,no
Al2O3,101.96,no
Fe2O3,159.69,no
TiO2,79.87,no
SiO2,60.08,no
