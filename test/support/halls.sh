# Prints the parts of a large hall's file. Options are written as NAME=VALUE, and each function
# lists its own, with their defaults, on its first line.

# A floor of 300x300, with aisles 3 wide between blocks of `width` by `depth`.
# - `walled=1` turns the row behind each block into a wall.
# - `irregular=1` adds columns, and cuts every fifth row of blocks into small islands.
floor() {
  local width=30 depth=6 walled=0 irregular=0 "$@"
  awk -v width="$width" -v depth="$depth" -v walled="$walled" -v irregular="$irregular" '
    function square(x, y) {
      if (walled && y % (depth + 3) == 0) return "#"
      if (y % (depth + 3) < 3 || x % (width + 3) < 3) return "="
      if (irregular && y % 45 > 36 && x % 11 < 3) return "="
      return irregular && x % 20 == 7 && y % 18 == 5 ? "#" : "."
    }
    BEGIN {
      print "floor"
      for (y = 0; y < 300; y++) {
        row = ""
        for (x = 0; x < 300; x++) row = row square(x, y)
        print row
      }
      print "end"
    }'
}

# Requests of eight kinds, named B1, B2 and so on. Every fifth asks to be `distance` from another.
mixed_booths() {
  local requests=3000 distance=30 "$@"
  awk -v requests="$requests" -v distance="$distance" 'BEGIN {
    kinds = split("3x3; open 1,3x3; open 1,3x2; open 1,6x3; open 1,4x3; open 1+,3x3; open 2+", kind, ",")
    for (n = 1; n <= requests; n++) {
      wish = n % 50 == 0 ? "8x6; open 4" : n % 50 == 1 ? "6x6; open 3" : kind[n % kinds + 1]
      print "booth B" n "; " wish (n % 5 == 0 ? "; " distance " from B" (n - 3) : "")
    }
  }'
}

# Requests for two 3x3 booths to each 6x3, named B0, B1 and so on. They come in trades of
# `trade_size`, and each asks to be `distance` from every earlier one in its trade.
trade_booths() {
  local requests=3000 trade_size=1 distance=0 "$@"
  awk -v requests="$requests" -v size="$trade_size" -v distance="$distance" 'BEGIN {
    for (n = 0; n < requests; n++) {
      rivals = ""
      for (rival = n - n % size; rival < n; rival++) rivals = rivals "; " distance " from B" rival
      print "booth B" n "; " (n % 3 == 2 ? "6x3" : "3x3") "; open 1" rivals
    }
  }'
}

# For an awk program that names places. rect(0, 1, 2, 3) is "A2:B4".
awk_places='
  function column(x) { return (x < 26 ? "" : column(int(x / 26) - 1)) sprintf("%c", 65 + x % 26) }
  function rect(x, y, width, height) { return column(x) (y + 1) ":" column(x + width - 1) (y + height) }
'
