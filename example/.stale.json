{
  "source": "en",
  "parents": {},
  "approvals": {
    "en-GB": {
      "product.color": {
        "source": "Color",
        "text": "Colour"
      }
    },
    "fr": {
      "cart.add": {
        "source": "Add to basket",
        "text": "Ajouter au panier"
      },
      "cart.empty": {
        "source": "Your basket is empty.",
        "text": "Votre panier est vide."
      },
      "checkout.pay": {
        "source": "Pay now",
        "text": "Payer"
      },
      "checkout.terms": {
        "source": "You can return any item within 14 days.",
        "text": "Vous pouvez retourner tout article sous 14 jours."
      },
      "account.email": {
        "source": "Email address",
        "text": "Adresse e-mail"
      },
      "account.greeting": {
        "source": "Hello, {name}!",
        "text": "Bonjour, {name} !"
      },
      "account.sign_out": {
        "source": "Sign out",
        "text": "Se déconnecter"
      },
      "product.color": {
        "source": "Color",
        "text": "Couleur"
      }
    },
    "fr-CA": {
      "account.email": {
        "source": "Email address",
        "text": "Adresse courriel"
      }
    },
    "ja": {
      "cart.add": {
        "source": "Add to basket",
        "text": "かごに追加"
      },
      "cart.empty": {
        "source": "Your basket is empty.",
        "text": "かごは空です。"
      },
      "checkout.pay": {
        "source": "Pay now",
        "text": "今すぐ支払う"
      },
      "checkout.terms": {
        "source": "You can return any item within 14 days.",
        "text": "14日以内であれば返品できます。"
      },
      "account.email": {
        "source": "Email address",
        "text": "メールアドレス"
      },
      "account.greeting": {
        "source": "Hello, {name}!",
        "text": "こんにちは、{name}さん"
      }
    }
  }
}
