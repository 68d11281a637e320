# A four-station press. Station 3 is clean and empty.
stations: 4
loaded: white, black, -, red

2027-01-11 | Bike club tees | white, navy, gold
2027-01-11 | Diner aprons   | red, black
2027-01-11 | Regatta caps   | navy, gold
2027-01-11 | Band hoodies   | white, red, black
2027-01-12 | Market totes   | green, brown, white
2027-01-12 | Choir shirts   | navy, white, gold
