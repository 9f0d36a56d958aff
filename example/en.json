{
  "cart.add": "Add to cart",
  "cart.empty": "Your basket is empty.",
  "checkout.pay": "Pay now",
  "checkout.terms": "You can return any unused item within 30 days.",
  "account.email": "Email address",
  "account.greeting": "Hello, {name}!",
  "account.sign_out": "Sign out",
  "product.color": "Color",
  "order.track": "Track your order"
}
