.separate { align-self: start }
