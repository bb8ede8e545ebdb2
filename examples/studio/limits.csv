firing,oxide,min,max
Cone 6,K2O+Na2O,0.1,0.3
Cone 6,B2O3,0.15,0.35
Cone 6,Al2O3,0.25,0.45
Cone 6,SiO2,2.5,4
Cone 10,K2O+Na2O,0.2,0.35
Cone 10,CaO,,0.8
Cone 10,Al2O3,0.37,0.55
Cone 10,SiO2,3,4
