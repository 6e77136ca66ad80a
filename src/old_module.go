// The Go side of old_module.stet.
package main

import "terminal/legacy"

func Decode(code string) (Position, error) {
	position, err := legacy.Decode(code)
	return Position(position), err
}

func Restows(containers []OldContainer, here string) []string {
	onBoard := make([]legacy.Container, len(containers))
	for i, container := range containers {
		onBoard[i] = legacy.Container(container)
	}

	restows, err := legacy.Restows(onBoard, here)
	if err != nil {
		panic(err) // Only a bug gets here, since each position was printed from a valid one.
	}
	return restows
}
