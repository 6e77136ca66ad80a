module terminal/legacy

go 1.23
