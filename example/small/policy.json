{
  "source": "de",
  "versions": {
    "de": {"1": "Der Selbstbehalt beträgt CHF 1'000.", "2": "Melden Sie Schäden innert 14 Tagen."},
    "fr": {"1": "La franchise est de 1 000 francs.", "2": "Annoncez les sinistres dans les deux semaines."},
    "it": {"1": "La franchigia è di fr. 100.", "2": "Notifichi i sinistri entro 14 giorni."}
  }
}
