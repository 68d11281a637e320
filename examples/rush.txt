stations: 2
loaded: white, red

2027-01-11 | Tees      | red, white
2027-01-11 | Team caps | navy, white | rush
