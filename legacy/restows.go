package legacy

import "fmt"

// Container is a box on board.
type Container struct {
	ID          string
	Position    string // As Decode reads it.
	Destination string // The port where it leaves the ship.
}

// A stack is everything with one bay number and one row, from the bottom of
// the hold to the top of the deck.
type stack struct{ bay, row int }

// Restows returns the IDs of the containers that stay on board and are straight
// above one that leaves at port, in the order given. Its length is the count.
//
// It never looks outside a stack. So it misses a 40-foot box on top of 20-foot
// ones, whose bay number differs, and the other stacks on a hatch cover.
func Restows(containers []Container, port string) ([]string, error) {
	positions := make([]Position, len(containers))
	lowestLeaving := map[stack]int{}
	for i, container := range containers {
		position, err := Decode(container.Position)
		if err != nil {
			return nil, fmt.Errorf("container %s: %w", container.ID, err)
		}
		positions[i] = position

		if container.Destination == port {
			key := stack{position.Bay, position.Row}
			if tier, found := lowestLeaving[key]; !found || position.Tier < tier {
				lowestLeaving[key] = position.Tier
			}
		}
	}

	var restows []string
	for i, container := range containers {
		position := positions[i]
		tier, found := lowestLeaving[stack{position.Bay, position.Row}]
		if found && position.Tier > tier && container.Destination != port {
			restows = append(restows, container.ID)
		}
	}
	return restows, nil
}
