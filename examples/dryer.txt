stations: 5
station 1: only white
station 2: closed for the flash dryer
station 5: only black
loaded: red, navy, gold, white

2027-01-11 | Tees | white, red, black
2027-01-11 | Caps | gold, red
