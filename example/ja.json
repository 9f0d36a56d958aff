{
  "cart.add": "かごに追加",
  "cart.empty": "かごは空です。",
  "checkout.pay": "今すぐ支払う",
  "checkout.terms": "14日以内であれば返品できます。",
  "account.email": "メールアドレス",
  "account.greeting": "こんにちは、{name}さん"
}
