package legacy

import (
	"errors"
	"slices"
	"testing"
)

func TestDecode(t *testing.T) {
	for _, test := range []struct {
		code string
		want Position
		err  error
	}{
		{"020182", Position{2, 1, 82}, nil},
		{"0130004", Position{13, 0, 4}, nil},
		{"9999999", Position{999, 99, 99}, nil},
		{"", Position{}, ErrFormat},
		{"20182", Position{}, ErrFormat},
		{"00020182", Position{}, ErrFormat},
		{"+20182", Position{}, ErrFormat},
		{"000182", Position{}, ErrBay},
		{"020100", Position{}, ErrTier},
	} {
		got, err := Decode(test.code)
		if got != test.want || err != test.err {
			t.Errorf("Decode(%q) = %v, %v; want %v, %v", test.code, got, err, test.want, test.err)
		}
	}
}

func TestRestows(t *testing.T) {
	for _, test := range []struct {
		name       string
		containers []Container
		want       []string
	}{
		{"an empty ship", nil, nil},
		{"only what stays above the lowest cargo, once each", []Container{
			{"E", "010190", "ON"}, {"D", "010188", "HERE"}, {"C", "010186", "ON"},
			{"B", "010184", "HERE"}, {"A", "010182", "ON"},
		}, []string{"E", "C"}},
		{"the deck straight above the hold, but not beside it", []Container{
			{"A", "020102", "HERE"}, {"B", "020182", "ON"}, {"C", "020382", "ON"},
		}, []string{"B"}},
		{"a long box on a short one is missed", []Container{
			{"A", "010182", "HERE"}, {"B", "020184", "ON"},
		}, nil},
	} {
		got, err := Restows(test.containers, "HERE")
		if err != nil || !slices.Equal(got, test.want) {
			t.Errorf("%s: got %v, %v; want %v", test.name, got, err, test.want)
		}
	}
}

func TestRestowsRefusesABadPosition(t *testing.T) {
	if _, err := Restows([]Container{{"A", "000182", "ON"}}, "HERE"); !errors.Is(err, ErrBay) {
		t.Errorf("got %v; want %v", err, ErrBay)
	}
}
