name,sex,sire,dam,flock,group,max_ewes
Bukha,ram,,,Tuya,,
Borlog,ewe,,,Tuya,,
Tsookhor,ewe,,,Tuya,,
Tomor,ram,Bukha,Tsookhor,Tuya,,
Od,ewe,Bukha,Borlog,Tuya,,
Naran,ewe,Arslan,Borlog,Tuya,,
Salkhi,ram,Tomor,Od,Tuya,,4
Zochin,ram,?,?,Tuya,,2
Saran,ewe,Tomor,Naran,Tuya,ridge,
Solongo,ewe,Tomor,Od,Tuya,ridge,
Shuvuu,ewe,Tomor,Naran,Tuya,ridge,
