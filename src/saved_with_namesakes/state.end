
449320192 8864 11 2 4634
