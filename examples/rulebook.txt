Northbank Futures Exchange: Trading Rules

# 4: Orders

## 4.1: Order size
An order may be for at most {until N21-04: 500 | from N21-04: 1,000} lots.
A larger one is a block trade under Rule {ref 7.2}.

## 4.2: Priority
Orders at the same price are filled {until T22-01: in the order of their arrival
| from T22-01: in proportion to their size}.

{from T22-01:
An order that first set the best price is filled before all others.
}

## 4.3: Cancellation
An order may be canceled until {until N23-02: 16:30 | from N23-01: 17:00}.

# 7: Trades off the book

## 7.2 until N20-11: Block trades
A block trade must be reported within 15 minutes.

## 7.2 from N21-04: Block trades
A block trade must be reported within 5 minutes.
