const hundredths = Axis { title: "Up", low: 1000, high: 1240, step: 60, places: 2 }

expect [1000, 1060, 1234, 0].map(y => label_at(hundredths, y)) == ["10", "10.6", "12.34", "0"]
expect [202_700, 1_234_500].map(y => label_at(hundredths, y)) == ["2027", "12,345"]
