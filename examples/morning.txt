ann add milk 2 129
ann add bread 1 250
ann commit

# A report with room reads straight through bob's open basket.
bob add milk 1 129
rough report cents 500
rough read 1
bob add milk 1 129
rough finish

# One with none waits for it.
exact report cents 0
exact finish
bob void milk 1 129
bob commit

# Here it's the basket that waits, as the report has already read the milk.
count report units 1 milk
count read 1
cy add milk 2 129
cy commit
count finish
