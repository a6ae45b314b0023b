hgroup p { max-width: none }
