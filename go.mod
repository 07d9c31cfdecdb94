module glue

go 1.23

require rollbook v0.0.0

replace rollbook => ./rollbook
