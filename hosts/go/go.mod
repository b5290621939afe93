module copperline

go 1.24
