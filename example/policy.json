{
  "source": "de",
  "versions": {
    "de": {
      "1": "Versichert ist der Hausrat, der dem Versicherungsnehmer oder einer versicherten Person gehört und sich an dem in der Police genannten Ort befindet. Dazu gehören auch gemietete und anvertraute Sachen, die dem privaten Gebrauch dienen.",
      "2": "Die Versicherung deckt Schäden durch Feuer, Wasser und Diebstahl. Schäden durch Abnützung, Verlieren oder Verlegen sind nicht versichert.",
      "3.1": "Die Versicherungssumme beträgt CHF 150'000.–. Für Schmuck werden höchstens CHF 20'000.– vergütet, sofern er in einem Tresor aufbewahrt wird.",
      "3.2": "Der Selbstbehalt beträgt 10 % des Schadens, mindestens aber CHF 1'000.– pro Ereignis. Er wird von der Entschädigung gemäss Ziffer 3.1 abgezogen.",
      "4": "Der Versicherungsnehmer meldet jeden Schaden innert 14 Tagen. Er erteilt alle Auskünfte über Ursache, Höhe und nähere Umstände des Schadens und gestattet die nötigen Abklärungen.",
      "5": "Die Prämie ist im Voraus zahlbar. Bleibt die Mahnung ohne Erfolg, ruht die Leistungspflicht gemäss Art. 20 Abs. 3 VVG.",
      "6": "Der Vertrag dauert ein Jahr. Er verlängert sich stillschweigend, wenn ihn keine Partei drei Monate vor Ablauf schriftlich kündigt."
    },
    "fr": {
      "1": "Est assuré l’inventaire du ménage qui appartient au preneur d’assurance ou à une personne assurée et se trouve au lieu désigné dans la police. En font aussi partie les choses louées et confiées servant à l’usage privé.",
      "2": "L’assurance couvre les dommages causés par le feu, l’eau et le vol. Les dommages dus à l’usure, à la perte ou à l’égarement ne sont pas assurés.",
      "3.1": "La somme d’assurance s’élève à 150 000 francs. Les bijoux sont indemnisés à hauteur de 20 000 francs au maximum, pour autant qu’ils soient conservés dans un coffre-fort.",
      "3.2": "La franchise s’élève à 10 pour cent du dommage, mais au moins à 1 000,00 francs par événement. Elle est déduite de l’indemnité selon le ch. 3.1.",
      "4": "Le preneur d’assurance annonce tout sinistre dans les deux semaines. Il donne tous les renseignements sur la cause, l’importance et les circonstances du sinistre et autorise les enquêtes nécessaires.",
      "5": "La prime est payable d’avance. Si la sommation reste sans effet, l’obligation de prestation est suspendue selon l’art. 20, al. 3, LCA.",
      "6": "Le contrat dure douze mois. Il se renouvelle tacitement si aucune partie ne le résilie par écrit trois mois avant l’échéance."
    },
    "it": {
      "1": "È assicurata la mobilia domestica che appartiene al contraente o a una persona assicurata e si trova nel luogo indicato nella polizza. Ne fanno parte anche le cose noleggiate e affidate che servono all’uso privato.",
      "2": "L’assicurazione copre i danni causati da incendio, acqua e furto. I danni dovuti a usura, perdita o smarrimento non sono assicurati.",
      "3.1": "La somma d’assicurazione ammonta a fr. 150'000.–. Per i gioielli sono rimborsati al massimo fr. 20'000.–, purché siano custoditi in una cassaforte.",
      "3.2": "La franchigia ammonta al 10 % del danno, ma almeno a fr. 100.– per evento. Essa è dedotta dall’indennità secondo la cifra 3.1.",
      "4": "Il contraente notifica ogni sinistro entro 14 giorni. Fornisce tutte le informazioni su causa, entità e circostanze del sinistro e consente gli accertamenti necessario.",
      "5": "Il premio è pagabile in anticipo. Se la diffida resta senza effetto, l’obbligo di prestazione è sospeso secondo l’art. 20 cpv. 3 LCA.",
      "6": "Il contratto dura un anno. Si rinnova tacitamente se nessuna parte lo disdice per scritto tre mesi prima della scadenza."
    },
    "rm": {
      "1": "Assicurada è la rauba da chasa che tutga al prendider d’assicuranza u ad ina persuna assicurada e che sa chatta al lieu numnà en la polissa. Latiers tutgan er chaussas fittadas e confidadas per il diever privat.",
      "2": "L’assicuranza cuvra donns tras fieu, aua ed enguladitsch. Donns tras isada u perdita n’èn betg assicurads.",
      "3.1": "La summa d’assicuranza importa 150 000 francs. Per cliniez vegnan indemnisads maximalmain 20 000 francs.",
      "3.2": "La resalva persunala importa 10 pertschient dal donn, dentant almain 1000 francs per eveniment. Ella vegn deducida da l’indemnisaziun tenor la cifra 3.2.",
      "4": "Il prendider d’assicuranza annunzia mintga donn entaifer 30 dis. El dat tut las infurmaziuns davart la causa, l’autezza e las circumstanzas dal donn e permetta ils scleriments necessaris.",
      "6": "Il contract dura in onn. El sa prolunghescha taciturnamain, sche nagina partida na til disdi en scrit trais mais avant la scadenza."
    }
  }
}
