#!/bin/sh
# Runs the built program, $PROGRAM, on the largest amounts, and on tables far longer than real ones.
set -eu

scratch=$(mktemp -d)
trap 'rm -rf "$scratch"' EXIT
cd "$scratch"

# Fails unless a line of the file `out` matches.
expect_line() {
  grep -qE -- "$1" out || { echo "no line matches '$1'"; tail -n 12 out; exit 1; }
}

echo '{"brackets": {"ordinary": [{"from": 0, "percent": 100}]}}' > tables
echo '{"income": {"wages": 92233720368547758.06, "gains": 0.01}}' > filing
"$PROGRAM" tables filing > out
expect_line '^  owed +92,233,720,368,547,758\.07$'

count=100000

# Prints a format once for each number from 0 below $count, with commas between.
repeat() {
  awk -v format="$1" -v count=$count \
    'BEGIN { for (i = 0; i < count; i++) printf (i ? "," : "") format, i }'
}

cat > tables <<END
{
  "brackets": {"ordinary": [$(repeat '{"from": %de1, "percent": 10}')]},
  "itemized_deductions": {$(repeat '"e%d": {"cap": 1}')},
  "allowances": {$(repeat '"a%d": {"amount": 1}')},
  "credits": [$(repeat '{"name": "c%d", "kind": "nonrefundable", "amount": 1}')]
}
END
cat > filing <<END
{
  "income": {"wages": 700000, "gains": 500000},
  "expenses": {$(repeat '"e%d": 2')},
  "carried_in": {$(repeat '"c%d": 1')}
}
END

# 1,000,000 is taxable, so the tax is 100,000, which uses up the first half of the credits.
"$PROGRAM" tables filing > out
expect_line '^  tax +100,000\.00$'
expect_line '^  owed +0\.00$'
expect_line '^  c49999 +2\.00 +2\.00 +0\.00$'
[ "$(grep -c '10%' out)" = $count ]
[ "$(grep -c 'carried$' out)" = $((count / 2)) ]

"$PROGRAM" tables filing --json > out
expect_line '"c50000": 2\.00'

# The first quarter of these losses use up the gains, and the others take 2 each from wages. That
# leaves 50,000 of income, so the last quarter are given their 2 back.
cat > loss_tables <<END
{
  "brackets": {"ordinary": [{"from": 0, "percent": 10}]},
  "standard_deduction": 100000,
  "losses": [$(repeat '{"name": "l%d", "against": "gains", "limit": 2}')]
}
END
cat > loss_filing <<END
{
  "income": {"wages": 200000, "gains": 100000},
  "losses": {$(repeat '"l%d": 1')},
  "losses_carried_in": {$(repeat '"l%d": 3')}
}
END
"$PROGRAM" loss_tables loss_filing > out
expect_line '^  l24999 +4\.00 +4\.00 +0\.00 +0\.00 +0\.00$'
expect_line '^  l49999 +4\.00 +0\.00 +2\.00 +0\.00 +2\.00$'
expect_line '^  l75000 +4\.00 +0\.00 +2\.00 +2\.00 +4\.00$'
"$PROGRAM" loss_tables loss_filing --json > out
expect_line '"l74999": 2\.00'

# Together these carry more than any one amount can hold.
most=92233720368547758.07
echo "{\"income\": {\"wages\": 1}, \"losses\": {\"l0\": $most, \"l1\": $most}}" > loss_filing
"$PROGRAM" loss_tables loss_filing > out
[ "$(grep -cE '^  l[01] +92,233,720,368,547,758\.07$' out)" = 2 ]

# The first half of these allowances use up the gains, and the others take nothing from wages.
cat > exempt_tables <<END
{
  "brackets": {"ordinary": [{"from": 0, "percent": 10}]},
  "allowances": {$(repeat '"a%d": {"amount": 2, "against": "gains"}')}
}
END
echo '{"income": {"wages": 200000, "gains": 99999}}' > exempt_filing
"$PROGRAM" exempt_tables exempt_filing > out
expect_line '^  a49999 +2\.00 +0\.00 +2\.00 +gains +1\.00 +1\.00$'
expect_line '^  standard +0\.00 +99,999\.00 +200,000\.00 +20,000\.00  chosen$'
"$PROGRAM" exempt_tables exempt_filing --json > out
[ "$(grep -c '"unused": 2\.00' out)" = $((count / 2)) ]

# The deduction and what this allowance takes are together more than any one amount can hold.
cat > exempt_tables <<END
{
  "brackets": {"ordinary": [{"from": 0, "percent": 10}]},
  "standard_deduction": $most,
  "allowances": {"all": {"amount": $most, "against": "gains"}}
}
END
"$PROGRAM" exempt_tables exempt_filing > out
expect_line '^  all .* gains +92,233,720,368,447,759\.07 +99,999\.00$'

# A loss takes all of the largest income, and each try at giving it back goes through every row.
# The allowances and the expenses each come to 1,000,000 less the income, so together they cover
# 666,666.66 but for rounding. Alone, the allowances cover 500,000.
cat > search_tables <<END
{
  "brackets": {"ordinary": [{"from": 0, "percent": 10}]},
  "itemized_deductions": {$(repeat '"e%d": {"floor_percent": 0.001}')},
  "allowances": {$(repeat '"a%d": {"amount": 10, "withdrawal": {"above": 0, "percent": 0.001}}')},
  "losses": [{"name": "business", "against": "other"}]
}
END
cat > search_filing <<END
{"income": {"wages": $most}, "expenses": {$(repeat '"e%d": 10')}, "losses": {"business": $most}}
END
"$PROGRAM" search_tables search_filing > out
expect_line '^  business +666,499\.99$'
"$PROGRAM" search_tables search_filing --force standard > out
expect_line '^  business +500,000\.00$'

# The reader leaves partway through, since this worksheet is far larger than a pipe holds.
{ "$PROGRAM" tables filing 2> errors || echo $? > code; } | head -n 1 > out
[ "$(cat code)" = 2 ]
