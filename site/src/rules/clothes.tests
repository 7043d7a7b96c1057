fn worn_in(season: Season) -> List<Kind> { Kind.all.filter(kind => kind.usual_season == season) }

expect worn_in(:winter) == [:snowsuit, :coat, :sweater]
expect worn_in(:mild) == [:raincoat] and worn_in(:summer) == [:swimsuit, :shorts]
expect Kind.all.filter(kind => kind.is_number_enough) == [:snowsuit, :coat, :raincoat, :swimsuit]
