{
  "product.color": "Colour"
}
