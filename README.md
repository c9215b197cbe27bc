# fieldrows
Lays out a record's fields to scale, in rows of fixed width under a numbered ruler.
