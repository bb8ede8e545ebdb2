recipe,material,weight
Clear,Feldspar,40
Clear,Silica,30
Clear,Whiting,20
Clear,Kaolin,10
New Clear,New Feldspar,40
New Clear,Silica,30
New Clear,Whiting,20
New Clear,Kaolin,10
Gloss,Feldspar,20
Gloss,Boron Frit,20
Gloss,Wollastonite,20
Gloss,Kaolin,20
Gloss,Silica,20
Ash,Wood Ash,40
Ash,Feldspar,40
Ash,Kaolin,20
