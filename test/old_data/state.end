
694640988 4409 16 2 3574
