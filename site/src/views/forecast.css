.alert { margin: 0.5rem 0 0; text-align: start }
