material,SiO2,Al2O3,B2O3,K2O,Na2O,CaO,MgO,Fe2O3,LOI,notes
Feldspar,68.5,17,,10,3,0.3,,0.1,0.3,
New Feldspar,74.5,14,,7.4,3,0.3,,0.2,0.4,from the new supplier
Silica,100,,,,,,,,,
Whiting,,,,,,56.1,,,43.9,
Kaolin,45.7,37.4,,0.3,0.1,0.2,0.1,0.8,14.9,
Wollastonite,51.7,,,,,48.3,,,,
Boron Frit,46.5,,23.1,,10.3,20.1,,,,
Wood Ash,,,,,,,,,,not analyzed yet
