import ./numeral { Numeral }

// One record of a collection. `stated` is the contributor's own uncertainty, in meters.
pub data Specimen { name: Text, latitude: Numeral, longitude: Numeral, stated: Numeral? }
