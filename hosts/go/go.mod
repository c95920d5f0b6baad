module pallets

go 1.22
