name,sex,sire,dam,flock,group,max_ewes
Arslan,ram,,,Dorj,,
Ulaan,ewe,,,Dorj,,
Shar,ewe,,,Dorj,,
Baatar,ram,Arslan,Ulaan,Dorj,,
Zeerd,ewe,Arslan,Shar,Dorj,,
Sarnai,ewe,Buural,Shar,Dorj,,
Burged,ram,Baatar,Sarnai,Dorj,,6
Altan,ewe,Baatar,Zeerd,Dorj,spring,
Mongon,ewe,Baatar,Sarnai,Dorj,spring,
Oyu,ewe,Baatar,?,Dorj,spring,
