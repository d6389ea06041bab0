.doubt { align-items: end }
