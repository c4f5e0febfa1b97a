# A sample that uses most of the format.
survey "Household travel"

text name "What is your first name?"
number age "How old are you, {name|if I may ask}?" from 16 to 120
if age is refused {
  yesno adult "Are you 18 or over?"
}

yesno has_car "Does your household have a car?"
if has_car = yes {
  list cars "Which cars does it have?"
  for car in cars {
    number year "In which year was the {car} built?" from 1900 to 2030
    choice fuel "What does the {car} run on?" {
      petrol "Petrol"
      diesel "Diesel"
      electric "Electricity"
    }
    if fuel = electric {
      yesno home_charging "Do you charge the {car} at home?"
    } else if year < 2010 {
      yesno replacing "The {car} dates from {year}. Do you plan to replace it?"
    }

    list drivers "Who drives the {car}?"
    for driver in drivers {
      number days "On how many days a week does {driver} drive the {car}?" from 0 to 7
    }
  }
  if count(cars) > 1 {
    text favorite "Of the {cars}, which do you like best?"
  }
} else if age >= 18 or adult = yes {
  yesno wants_car "Would you like to have one?"
}

choice commute "How do you usually get to work or school?" {
  car "By car"
  transit "By bus or train"
  bike "By bicycle"
  foot "On foot"
  home "I don't travel"
}
if not (commute = home or commute is refused) {
  number minutes "{commute}, how many minutes does it take?" from 1 to 600
  multi problems "What bothers you most on the way?" at most 2 {
    delays "Delays"
    cost "Cost"
    crowds "Crowds"
    none "Nothing" (exclusive)
  }
  for problem in problems {
    number often "{problem}: on how many days a week?" from 1 to 7
    if problem = delays {
      yesno late "Do they make you late?"
    }
  }
  if problems has cost {
    yesno would_switch "You mentioned {problems}. Would you switch to a cheaper way?"
  }
}
