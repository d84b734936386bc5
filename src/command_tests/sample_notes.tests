// Rows that the tests of several topics start from.
import ../main { write_notes }

// Ikh Khar is on offer, and Suvd is to be bred. As they stand, the two are unrelated and have full
// records for two generations.
pub const two_families = """
  Buural,ram,,,Bat,,
  Saaral,ewe,,,Bat,,
  Arslan,ram,,,Dorj,,
  Ulaan,ewe,,,Dorj,,
  Bukha,ram,,,Bat,,
  Borlog,ewe,,,Bat,,
  Shar,ewe,,,Bat,,
  Tomor,ram,Buural,Saaral,Dorj,,
  Zeerd,ewe,Arslan,Ulaan,Dorj,,
  Ikh Khar,ram,Tomor,Zeerd,Dorj,,5
  Baatar,ram,Bukha,Borlog,Bat,,
  Alag,ewe,Bukha,Shar,Bat,,
  Suvd,ewe,Baatar,Alag,Bat,river,
  """

// Gives Suvd's dam another sire.
pub fn write_with_grandsire(name: Str) {
  write_notes(two_families.replace("Alag,ewe,Bukha", "Alag,ewe,{name}"))
}

// Both ewes are by Buural, and so is each ram on offer but Salkhi, who may only take one.
pub const buurals_lambs = """
  Buural,ram,,,,,
  Arslan,ram,,,,,
  Saaral,ewe,,,,,
  Tolbot,ewe,,,,,
  Ulaan,ewe,,,,,
  Khar,ram,Buural,Saaral,Dorj,,5
  Bor,ram,Buural,Ulaan,Dorj,,5
  Chono,ram,Buural,Tolbot,Tuya,,5
  Burged,ram,Buural,Ulaan,Bat,,5
  Salkhi,ram,Arslan,Ulaan,Tuya,,1
  Suvd,ewe,Buural,Saaral,Bat,river,
  Oyu,ewe,Buural,Tolbot,Bat,river,
  """
