.empty { align-items: center; padding-block: 5rem }
