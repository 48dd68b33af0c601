4367284 events, 483389 switches, digest 16132543949452566610
4356654 events, 964114 switches, digest 3321839499216094708
5226923 events, 1099562 switches, digest 5230411265965545364
4363205 events, 484202 switches, digest 12132715008000312598
4352211 events, 965652 switches, digest 13503829255496876137
5008388 events, 1103862 switches, digest 7451907075895409330
4387520 events, 486545 switches, digest 16338336894914458361
4375738 events, 970130 switches, digest 7312964203774672079
5177021 events, 1137936 switches, digest 9446759135014916387
4254678 events, 472347 switches, digest 11070582208269403742
4244424 events, 942070 switches, digest 15487953060697365308
4379581 events, 965826 switches, digest 4364179459345273085
4295263 events, 476604 switches, digest 4820509321500907358
4286916 events, 951022 switches, digest 5539281145461763957
4605906 events, 1014718 switches, digest 11028888398020162701
