module glue

go 1.23

require terminal/legacy v0.0.0

replace terminal/legacy => ./legacy
