
1597207571 20605 37 2 5334
