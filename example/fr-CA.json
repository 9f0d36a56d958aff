{
  "account.email": "Adresse courriel"
}
