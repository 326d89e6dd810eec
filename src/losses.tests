expect split(0, 15_000) == Split { primary: 0, excess: 0 }
expect split(14_999.99, 15_000) == Split { primary: 14_999.99, excess: 0 }
expect split(15_000, 15_000) == Split { primary: 15_000, excess: 0 }
expect split(15_000.01, 15_000) == Split { primary: 15_000, excess: 0.01 }
expect split(40, 0) == Split { primary: 0, excess: 40 }

fn counted(reported_value: Money, terms: Terms, medical_only: Bool = false) -> Text {
  losses = counted_losses(Loss { reported_value, medical_only }, terms)
  "{losses.primary.text()} + {losses.excess.text()}"
}

const limited = Terms { split_point: 15_000, loss_limit: 200_000 }

expect counted(2_000_000, Terms { split_point: 15_000 }) == "15000.00 + 1985000.00"
expect counted(199_999.99, limited) == "15000.00 + 184999.99"
expect counted(200_000.01, limited) == "15000.00 + 185000.00"
expect counted(40, Terms { split_point: 0, loss_limit: 0 }) == "0.00 + 0.00"

const discounted = Terms { ..limited, medical_only_share: 0.0001 }

expect counted(65_000, limited, medical_only: true) == "15000.00 + 50000.00"
expect counted(65_000, discounted) == "15000.00 + 50000.00"
expect counted(1_000_000, discounted, medical_only: true) == "1.50 + 18.50"
expect counted(0.01, discounted, medical_only: true) == "0.000001 + 0.00"

fn shown(payroll: Money, expected_loss_rate: LossRate, discount_ratio: Ratio) -> Text {
  losses = expected_losses(Exposure { payroll, expected_loss_rate, discount_ratio })
  "{losses.total.text()} = {losses.primary.text()} + {losses.excess.text()}"
}

expect shown(1_000_000, 2.5, 0.4) == "25000.00 = 10000.00 + 15000.00"

// Fractions of a cent are kept.
expect shown(1_234.56, 1.23, 0.37) == "15.185088 = 5.61848256 + 9.56660544"
expect shown(0.01, 0.0001, 0.0001) == "0.00000001 = 0.000000000001 + 0.000000009999"
