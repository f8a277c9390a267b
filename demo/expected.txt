cancel_division breaks the meaning of sample 2:
  ((x / 3) * (1 + 2))
  -> ((x / 3) * 3)  [fold_constants]
  -> x  [cancel_division]

A loop in sample 1, after drop_times_one:
  (x + 3)
  -> (3 + x)  [constant_first]
  -> (x + 3)  [constant_last]

double_by_shift and double_by_adding lead to different results in sample 0, after fold_constants:
  (x * 2)
  -> (x << 1)  [double_by_shift]
or
  (x * 2)
  -> (x + x)  [double_by_adding]

constant_last undoes constant_first.
constant_first undoes constant_last.
fold_constants enables double_by_shift.
fold_constants enables double_by_adding.
drop_times_one enables constant_first.
constant_first enables constant_last.
constant_last enables constant_first.
fold_constants enables cancel_division.

Suggested order: drop_times_one, double_by_adding, constant_first, constant_last, fold_constants, double_by_shift, cancel_division
It isn't sufficient:
  sample 1 loops
  sample 2 loses its meaning
Not every order was tried (max_orders), so there may be a better one.

Without constant_last, cancel_division: drop_times_one, double_by_adding, constant_first, fold_constants, double_by_shift
It's sufficient: every sample settles within 1 round.
