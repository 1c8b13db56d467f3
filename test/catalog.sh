# The scripts that need a large table source this.

# Prints a million products, with each price multiplied by $1. Each has a stock of 5, unless $2 gives
# another for the 5,000 in the category c7.
catalog() {
  awk -v factor="$1" -v counted="${2:-5}" 'BEGIN {
    print "sku,name,category,price,stock"
    for (i = 0; i < 1000000; i++) {
      cents = (100 + i % 9000) * factor
      printf "SKU%07d,Product number %d of the catalog,c%d,", i, i, i % 200
      printf "%d.%02d,%d\n", int(cents / 100), cents % 100, i % 200 == 7 ? counted : 5
    }
  }'
}
