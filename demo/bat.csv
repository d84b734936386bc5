name,sex,sire,dam,flock,group,max_ewes
Buural,ram,,,Bat,,
Khongor,ram,,,Bat,,
Saaral,ewe,,,Bat,,
Tolbot,ewe,,,Bat,,
Khar,ram,Buural,Saaral,Bat,,
Alag,ewe,Buural,Tolbot,Bat,,
Khaliun,ewe,Khongor,Tolbot,Bat,,
Chono,ram,Khar,Khaliun,Bat,,6
Tsagaan,ewe,Khar,Khaliun,Bat,river,
Tsetseg,ewe,Khar,Alag,Bat,river,
Suvd,ewe,Khar,Alag,Bat,river,
Uul,ewe,Khar,Khaliun,Bat,river,
Ganga,ewe,Tomor,Alag,Bat,hill,
Tsas,ewe,Tomor,Khaliun,Bat,hill,
