# Wine takes the coffee's place in the hold, so the hatch is opened at two ports.
calls NLRTM DEHAM GBFXT
cover H 02 01,03

box  COFFEE 020102 NLRTM
box  TOYS   020182 DEHAM
box  SHOES  020382 GBFXT
load WINE   020102 DEHAM USNYC
