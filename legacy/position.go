// Package legacy is the terminal's older stowage code: a decoder for positions
// on board, and a count of restows that examines one stack at a time.
package legacy

import "errors"

// Position is a place on board.
type Position struct {
	// Bay counts from the bow. A 20-foot box has an odd bay, and a 40-foot box
	// has the even number between the two odd bays that it fills.
	Bay int
	// Row counts outward from 00 on the center line, odd to starboard.
	Row int
	// Tier counts upward, and doesn't say whether a box is in the hold or on deck.
	Tier int
}

// The ways in which Decode refuses a position.
var (
	ErrFormat = errors.New("a position is six or seven digits, for bay, row and tier")
	ErrBay    = errors.New("bays are numbered from 01")
	ErrTier   = errors.New("tiers are numbered from 01 to 99")
)

// Decode reads a position that's written as BBRRTT or BBBRRTT.
func Decode(code string) (Position, error) {
	if len(code) != 6 && len(code) != 7 {
		return Position{}, ErrFormat
	}

	number := 0
	for _, digit := range code {
		if digit < '0' || digit > '9' {
			return Position{}, ErrFormat
		}
		number = number*10 + int(digit-'0')
	}

	position := Position{Bay: number / 10000, Row: number / 100 % 100, Tier: number % 100}
	switch {
	case position.Tier == 0:
		return Position{}, ErrTier
	case position.Bay == 0:
		return Position{}, ErrBay
	}
	return position, nil
}
