// Checks a small optimizer for arithmetic. Its passes look harmless, but two of them fight, two
// compete, and one is wrong.
import fixcheck { Limits, Pass }

type Operator = add | multiply | divide | shift
type Expression = x | number(Int) | binary(Expression, Operator, Expression)

fn fold_constants(expression: Expression) -> Expression? {
  :binary(:number(_), _, :number(_)) = expression else return none
  :number(evaluate(expression, 0))
}

fn drop_times_one(expression: Expression) -> Expression? {
  :binary(other, :multiply, :number(1)) = expression else return none
  other
}

fn double_by_shift(expression: Expression) -> Expression? {
  :binary(other, :multiply, :number(2)) = expression else return none
  :binary(other, :shift, :number(1))
}

fn double_by_adding(expression: Expression) -> Expression? {
  :binary(:x, :multiply, :number(2)) = expression else return none
  :binary(:x, :add, :x)
}

fn constant_first(expression: Expression) -> Expression? {
  :binary(:x, :add, :number(n)) = expression else return none
  :binary(:number(n), :add, :x)
}

fn constant_last(expression: Expression) -> Expression? {
  :binary(:number(n), :add, :x) = expression else return none
  :binary(:x, :add, :number(n))
}

// This forgets that division rounds.
fn cancel_division(expression: Expression) -> Expression? {
  :binary(:binary(other, :divide, a), :multiply, b) = expression else return none
  if a == b { other } else { none }
}

// Applies a rule to each operation in an expression, from the leaves up.
fn everywhere(expression: Expression, rule: fn(Expression) -> Expression?) -> Expression {
  :binary(left, operator, right) = expression else return expression
  rebuilt = Expression.binary(everywhere(left, rule), operator, everywhere(right, rule))
  rule(rebuilt) else rebuilt
}

fn pass(name: Str, take rule: fn(Expression) -> Expression?) -> Pass<Expression> {
  Pass { name, apply: everywhere(_, rule) }
}

fn evaluate(expression: Expression, x: Int) -> Int {
  match expression {
    :x => x
    :number(n) => n
    :binary(left, :add, right) => evaluate(left, x) + evaluate(right, x)
    :binary(left, :multiply, right) => evaluate(left, x) * evaluate(right, x)
    :binary(left, :divide, right) => evaluate(left, x) / evaluate(right, x)
    :binary(left, :shift, right) => evaluate(left, x) << evaluate(right, x)
  }
}

fn computes_the_same(sample: Expression, rewritten: Expression) -> Bool {
  [0, 1, 2, 7, 100].all(x => evaluate(sample, x) == evaluate(rewritten, x))
}

// None of these passes makes an expression larger.
fn any_size(_expression: Expression) -> Bool { true }

table symbol(operator: Operator) -> Str {
  :add      => "+"
  :multiply => "*"
  :divide   => "/"
  :shift    => "<<"
}

fn show(expression: Expression) -> Text {
  match expression {
    :x => "x"
    :number(n) => "{n}"
    :binary(left, operator, right) => "({show(left)} {symbol(operator)} {show(right)})"
  }
}

fn main() {
  passes = [
    pass("drop_times_one", drop_times_one),
    pass("double_by_shift", double_by_shift),
    pass("double_by_adding", double_by_adding),
    pass("constant_first", constant_first),
    pass("constant_last", constant_last),
    pass("cancel_division", cancel_division),
    pass("fold_constants", fold_constants),
  ]

  samples: List<Expression> = [
    :binary(:x, :multiply, :binary(:number(1), :add, :number(1))),
    :binary(:binary(:x, :multiply, :number(1)), :add, :number(3)),
    :binary(:binary(:x, :divide, :number(3)), :multiply, :binary(:number(1), :add, :number(2))),
  ]

  limits = Limits<Expression> { is_small_enough: any_size }
  report = fixcheck.check(passes, samples, computes_the_same, limits)
  Console.print(report.describe(show).trim_end())
}
