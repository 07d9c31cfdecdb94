package rollbook

import (
	"slices"
	"unicode"
)

// isPlaceholder reports whether a holder that isn't blank is only a way of saying that there's
// none, such as "-" or "(Vacant)". Taken as a name, it would make the seat an absence.
func isPlaceholder(holder string) bool {
	const word = "vacant"
	matched := 0
	for _, char := range holder {
		// A few letters, such as the Hangul filler, can't be seen.
		if !isLetterOrDigit(char) || !isVisible(char) {
			continue
		}
		if matched == len(word) || unicode.ToLower(char) != rune(word[matched]) {
			return false
		}
		matched++
	}
	return matched == 0 || matched == len(word)
}

func isLetterOrDigit(char rune) bool {
	return unicode.IsLetter(char) || unicode.IsDigit(char) ||
		slices.ContainsFunc(newerLettersAndDigits, func(span [2]rune) bool {
			return span[0] <= char && char <= span[1]
		})
}

// newerLettersAndDigits has the first and last of each run that Unicode 16 and 17 added. Go 1.23
// has Unicode 15, and would refuse a name that's written in a newer script.
var newerLettersAndDigits = [][2]rune{
	{0x088f, 0x088f}, {0x0c5c, 0x0c5c}, {0x0cdc, 0x0cdc}, {0x1c89, 0x1c8a},
	{0xa7cb, 0xa7cf}, {0xa7d2, 0xa7d2}, {0xa7d4, 0xa7d4}, {0xa7da, 0xa7dc},
	{0xa7f1, 0xa7f1}, {0x105c0, 0x105f3}, {0x10940, 0x10959}, {0x10d40, 0x10d65},
	{0x10d6f, 0x10d85}, {0x10ec2, 0x10ec7}, {0x11380, 0x11389}, {0x1138b, 0x1138b},
	{0x1138e, 0x1138e}, {0x11390, 0x113b5}, {0x113b7, 0x113b7}, {0x113d1, 0x113d1},
	{0x113d3, 0x113d3}, {0x116d0, 0x116e3}, {0x11bc0, 0x11be0}, {0x11bf0, 0x11bf9},
	{0x11db0, 0x11ddb}, {0x11de0, 0x11de9}, {0x13460, 0x143fa}, {0x16100, 0x1611d},
	{0x16130, 0x16139}, {0x16d40, 0x16d6c}, {0x16d70, 0x16d79}, {0x16ea0, 0x16eb8},
	{0x16ebb, 0x16ed3}, {0x16ff2, 0x16ff3}, {0x187f8, 0x187ff}, {0x18cff, 0x18cff},
	{0x18d09, 0x18d1e}, {0x18d80, 0x18df2}, {0x1ccf0, 0x1ccf9}, {0x1e5d0, 0x1e5ed},
	{0x1e5f0, 0x1e5fa}, {0x1e6c0, 0x1e6de}, {0x1e6e0, 0x1e6e2}, {0x1e6e4, 0x1e6e5},
	{0x1e6e7, 0x1e6ed}, {0x1e6f0, 0x1e6f4}, {0x1e6fe, 0x1e6ff}, {0x2b73a, 0x2b73f},
	{0x2cea2, 0x2cead}, {0x2ebf0, 0x2ee5d}, {0x323b0, 0x33479},
}
