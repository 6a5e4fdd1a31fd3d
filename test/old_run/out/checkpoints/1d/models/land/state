1850
