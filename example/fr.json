{
  "cart.add": "Ajouter au panier",
  "cart.empty": "Votre panier est vide.",
  "checkout.pay": "Payer",
  "checkout.terms": "Vous pouvez retourner tout article sous 14 jours.",
  "account.email": "Adresse e-mail",
  "account.greeting": "Bonjour, {name} !",
  "account.sign_out": "Se déconnecter",
  "product.color": "Couleur"
}
