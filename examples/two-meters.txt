foot fāʿilātun: =-==
foot mafāʿilun: -=-=
meter Khafīf: fāʿilātun | --== / mafāʿilun / == | --= / (-)
meter Ramal: fāʿilātun / fāʿilātun / =-= / (-)
