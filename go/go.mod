module hospital/codesets

go 1.24
