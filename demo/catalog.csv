feature,entity,delay
user_card_spend,user_id,1h
user_login_count,user_id,0s
user_support_tickets,user_id,1d
merchant_refund_rate,merchant_id,6h
