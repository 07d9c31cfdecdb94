module rollbook

go 1.23
