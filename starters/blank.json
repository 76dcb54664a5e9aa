{"title": "Mapping"}
