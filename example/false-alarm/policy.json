{
  "source": "de",
  "versions": {
    "de": {"1": "Schmuck ist nur im Tresor versichert."},
    "fr": {"1": "Les bijoux ne sont assurés que dans un coffre-fort."}
  }
}
