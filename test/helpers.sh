# What the scripts share. Each of them reads this in, and it isn't run by itself.

# Stops the script unless its first argument is the same as its second.
expect() {
  [ "$1" = "$2" ] || { echo "expected '$2', but got '$1'"; exit 1; }
}
