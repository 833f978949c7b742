module breakerdouble

go 1.22
