# One long bay, with a hatch cover on each side.
cover STARBOARD 01-03 01,03
cover PORT      01-03 02,04

# Cargo for Rotterdam in the starboard hold, with two stacks on its cover.
box COFFEE 020102 NLRTM
box PAPER  020104 DEHAM
box TIMBER 020302 DEHAM
box TOYS   020182 DEHAM
box SHOES  020382 DEHAM

# To port, a long box rests across two short ones, and the hatch stays shut.
box STEEL  020202 DEHAM
box TEA    010282 NLRTM
box RICE   030282 NLRTM
box CHAIRS 020284 DEHAM
box BOOKS  020482 DEHAM
