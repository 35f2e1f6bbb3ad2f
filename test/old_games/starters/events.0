ац]┌╞.ь]б╠cюFeAaAbAcAdAeац]┌╞.ь]б╠cю╠сeAvAwAxAyAz