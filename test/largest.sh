#!/bin/sh
# Runs files of the largest size through every command: one that's all vertices, one that's all
# positions, and one that's all tables.
set -eu

# The corners of a box, and with an argument, that many more vertices along its forward limit.
box() {
  printf 'aircraft X\nenvelope e\nvertex 30000 18000\nvertex 30000 19000\nvertex 80000 19000\n'
  awk -v extra="${1:-0}" 'BEGIN { for (i = 0; i <= extra; i++) print "vertex", 80000 - 3 * i, 18000 }'
}

{ box 16371; echo end; } > vertices.txt
{
  box
  echo 'table t tolerance 5'
  awk 'BEGIN { for (i = 0; i < 10912; i++) printf "position %04x %.1f\n", i, 9000 + 1.7 * i }'
  echo end
} > positions.txt
{
  box
  awk 'BEGIN { for (i = 0; i < 3274; i++) printf "table %04x tolerance 5\nposition a %d\n", i, i }'
  echo end
} > tables.txt

printf 'aircraft X\nload 50000 at 18500\ncheck e\nend\n' > plan
for name in vertices positions tables; do
  "$PROGRAM" pack $name.txt -o $name.env
  test "$(wc -c < $name.env)" -gt 65520
  "$PROGRAM" unpack $name.env > unpacked
  "$PROGRAM" pack unpacked -o again.env
  cmp $name.env again.env
  "$PROGRAM" compare $name.env $name.txt > /dev/null
  "$PROGRAM" check $name.env plan $name.txt > /dev/null
done

{
  echo 'aircraft X'
  awk 'BEGIN { for (i = 0; i < 10912; i++) printf "load 5 in t %04x\n", i; print "check e" }'
  echo end
} > plan
"$PROGRAM" check positions.env plan | grep '54560.000 .* accepted'

# Every position is filled and emptied again, which leaves no width in the range.
{
  printf 'aircraft X\nload 50000 at 18500\n'
  awk 'BEGIN { for (i = 0; i < 10912; i++) printf "load 5 in t %04x\n", i }'
  awk 'BEGIN { for (i = 10911; i >= 0; i--) printf "unload 5 in t %04x\n", i; print "check e" }'
  echo end
} > plan
"$PROGRAM" check positions.env plan positions.txt > out
grep '50000.000 *18500.000 *18500.000 *accepted *18500.000 *accepted' out

# The greatest weight is moved the greatest distance 100,000 times, and one gram is left.
{
  printf 'aircraft X\nload 0.001 at 0\n'
  awk 'BEGIN { for (i = 0; i < 100000; i++) print "load 1e8 at 1e8\nunload 1e8 at -1e8" }'
  printf 'check e\nend\n'
} > plan
"$PROGRAM" check positions.env plan positions.txt > out || test $? -eq 1
grep -E '0.001( +20{24}.000){2} +REJECTED +20{24}.000 +REJECTED' out

# So far from its origin, a narrow box has every one of its vertices move far.
sed -e 's/^envelope e/& origin 55000 0/' -e 's/ 19000$/ 18100/' vertices.txt > narrow.txt
"$PROGRAM" pack narrow.txt -o narrow.env 2> warnings
test "$(grep -c '^warning:' warnings)" -eq 16375

{ box 16372; echo end; } > over.txt
"$PROGRAM" pack over.txt -o over.env 2>&1 | grep 'larger than 65535 bytes'
test ! -e over.env
