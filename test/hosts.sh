#!/bin/sh
# Builds the library for C++, and runs the C++ tests. It runs in the package's folder.
set -e

out=$(mktemp -d)
trap 'rm -rf "$out"' EXIT

stet build --lib c steel.stet -o "$out"
(cd "$out" && cc -O2 -c steel_rt.c steel_try.c && ar rs libsteel.a steel_rt.o steel_try.o)

compile() {
  c++ -std=c++17 -O2 -Wall -Wextra -Werror -I"$out" "hosts/cpp/$1.cpp" "$out/libsteel.a" -pthread \
    -o "$out/$1"
}

compile steel_test
"$out/steel_test"

# Whatever else could be taken for a count of pieces has to be refused by the compiler.
for type in double 'std::atomic<std::size_t>'; do
  printf '#include <atomic>\n#include "steel.hpp"\n%s\n' \
    "void f(const steel::Model &model, $type &number) { model.extract({number, 1}); }" \
    > "$out/misuse.cpp"
  if c++ -std=c++17 -fsyntax-only -I"$out" -Ihosts/cpp "$out/misuse.cpp" 2> "$out/message"; then
    echo "a $type was taken for a count of pieces" >&2
    exit 1
  fi
  grep -q "a record's number is an integer" "$out/message"
done

compile lift
for piece in '1Beam$0000000000000001' '#100'; do
  "$out/lift" examples/stand.ifc tables/ifc.txt "$piece" > "$out/extract"
  cmp "$out/extract" examples/lift-b1.ifc
done

# Takes the exit code and the message that are expected, and then the caller's arguments.
refuses() {
  expected="$1 $2"
  shift 2
  code=0
  "$out/lift" "$@" > "$out/extract" 2> "$out/message" || code=$?
  found="$code $(cat "$out/message")"
  if [ "$found" != "$expected" ] || [ -s "$out/extract" ]; then
    echo "expected \"$expected\" and no extract, but found \"$found\"" >&2
    exit 1
  fi
}

usage="usage: lift MODEL TABLE PIECE... > EXTRACT
  PIECE      '#NUMBER', an identifier, --find COUNT CONDITION... or --find all CONDITION...
  CONDITION  --mark MARK or --property NAME=VALUE
  --without  followed by '#NUMBER' or an identifier, leaves that piece and its parts out
  --list     prints the piece list in place of the extract"

refuses 2 "$usage"
refuses 2 "$usage" examples/stand.ifc tables/ifc.txt
refuses 1 "lift: the model has no piece 'B9'" examples/stand.ifc tables/ifc.txt '#100' B9
refuses 1 "lift: #10x isn't a record's number" examples/stand.ifc tables/ifc.txt '#10x'
refuses 1 'lift: the model has no record #999' examples/stand.ifc tables/ifc.txt '#100' --without '#999'
refuses 1 "lift: the model has no piece 'B5'" examples/stand.ifc tables/ifc.txt '#100' --without B5
refuses 1 'lift: nowhere.ifc: No such file or directory' nowhere.ifc tables/ifc.txt '#100'
refuses 1 'lift: tables: Is a directory' examples/stand.ifc tables '#100'

for words in --list '--find all' '--mark B5' '--find 0 --mark B5' '--find -1 --mark B5' \
  '--find 2x --mark B5' '--find 9223372036854775808 --mark B5' '--find --mark B5' '#100 --find' \
  '--find 1 --mark' '--find 1 --property Lift' '--find 1 --mark B5 #100 --mark B5' \
  '--find 1 --find 1 --mark B5' '--find 1 #100' '--find 1 --tag Lift=7' '#100 --lists' \
  '--without #100' '--without #100 --list' '#100 --without' '#100 --without --list' \
  '#100 --without --find 1 --mark B5' '--find 1 --without #100' '#100 --without #200 --mark B5'; do
  refuses 2 "$usage" examples/stand.ifc tables/ifc.txt $words
done

cat > "$out/marked.ifc" <<'END'
ISO-10303-21;HEADER;ENDSEC;DATA;
#10=IFCELEMENTASSEMBLY('asm1',$,$,$,$,$,$,'B5',$,$);
#11=IFCBEAM('main1',$,$,$,$,$,$,'B5',$);
#12=IFCRELAGGREGATES('r1',$,$,$,#10,(#11));
#20=IFCBEAM($,$,$,$,$,$,$,'B5',$);
#21=IFCPLATE('plate1');
#22=IFCPLATE('plate2',$,$,$,$,$,$,'--list',$);
#30=IFCPROPERTYSINGLEVALUE('Lift',$,IFCLABEL('7=a'),$);
#31=IFCPROPERTYSET('s1',$,'Erection',$,(#30));
#32=IFCRELDEFINESBYPROPERTIES('r2',$,$,$,(#20,#21),#31);
ENDSEC;END-ISO-10303-21;
END

lift_marked() { "$out/lift" "$out/marked.ifc" tables/ifc.txt "$@"; }

# Takes some pieces as one word, and then other arguments that have to give the same extract.
is_same() {
  lift_marked $1 > "$out/named"
  shift
  lift_marked "$@" > "$out/extract"
  cmp "$out/extract" "$out/named"
}

is_same '#10 #20' --find 2 --mark B5
is_same '#20 #21' --find all --property Lift=7=a
is_same '#11 #20 #22' main1 --find 1 --mark B5 --property Lift=7=a --find 1 --mark --list
is_same '#20' --without '#10' --find 2 --mark B5
is_same '#20' --find 2 --without asm1 --mark B5 --without '#10'
is_same '#21' --find 2 --mark B5 --without '#20' plate1 --without asm1
refuses 1 "lift: the search for 1 with mark 'B5' expected 1 and counted 2: #10, #20" \
  "$out/marked.ifc" tables/ifc.txt --list --find 1 --mark B5

sed "s/^#21=/#1=IFCGRIDAXIS('B5',$,.T.);&/" "$out/marked.ifc" > "$out/axis.ifc"
refuses 1 "lift: 'B5' is both the identifier of #1 and the mark of #10" \
  "$out/axis.ifc" tables/ifc.txt --find 2 --mark B5 --without B5

printf '#%s\t%s\t%s\t%s\n' 1 asm1 B5 piece 2 main1 B5 part 4 '' B5 piece 5 plate1 '' piece \
  > "$out/list"
for words in '--list plate1 --find 2 --mark B5' '--find 2 --mark B5 plate1 --list'; do
  lift_marked $words > "$out/extract"
  cmp "$out/extract" "$out/list"
done

lift_marked asm1 --list --without main1 > "$out/extract"
printf '#1\tasm1\tB5\tpiece\n' | cmp "$out/extract" -
lift_marked asm1 --list --without asm1 > "$out/extract"
cmp "$out/extract" /dev/null

# An entry that wouldn't be one line of four fields stops the list, but not the extract.
for byte in '\t' '\r' '\n'; do
  for fields in "'beam3',$,$,$,$,$,$,'B${byte}50'" "'beam${byte}3',$,$,$,$,$,$,'B50'"; do
    printf "ISO-10303-21;HEADER;ENDSEC;DATA;#710=IFCBEAM('beam2',$,$,$,$,$,$,'B5',$);
      #711=IFCBEAM($fields,$);#712=IFCBEAM('beam4',#711);ENDSEC;END-ISO-10303-21;" \
      > "$out/split.ifc"
    refuses 1 "lift: can't list #711: its identifier or mark holds a tab or a line break" \
      "$out/split.ifc" tables/ifc.txt '#710' '#711' --list

    "$out/lift" "$out/split.ifc" tables/ifc.txt '#711' > "$out/extract"
    printf "ISO-10303-21;HEADER;ENDSEC;\nDATA;\n#1=IFCBEAM($fields,$);\nENDSEC;\nEND-ISO-10303-21;\n" |
      cmp "$out/extract" -

    # Here it only comes along, so it isn't listed.
    "$out/lift" "$out/split.ifc" tables/ifc.txt '#710' '#712' --list > "$out/extract"
    printf '#1\tbeam2\tB5\tpiece\n#3\tbeam4\t\tpiece\n' | cmp "$out/extract" -
  done
done

# The sample stand, with the records from tests/erection.txt and a tab in the mark of #711.
tab=$(printf '\t')
sed "s/'B50'/'B${tab}50'/" tests/erection.txt > "$out/records"
sed "/^#560=/r $out/records" examples/stand.ifc > "$out/erection.ifc"
refuses 1 "lift: can't list #711: its identifier or mark holds a tab or a line break" \
  "$out/erection.ifc" tables/ifc.txt '#711' --list
"$out/lift" "$out/erection.ifc" tables/ifc.txt '#711' > "$out/extract"
grep -q "'B${tab}50'" "$out/extract"
"$out/lift" "$out/erection.ifc" tables/ifc.txt '#710' --list > "$out/extract"
printf '#8\tbeam2\tB5\tpiece\n' | cmp "$out/extract" -

compile stadium_test
"$out/stadium_test" 200000
